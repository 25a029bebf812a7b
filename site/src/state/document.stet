// The plan that's being worked on.
import ../rules/samples { Sample }

pub var plan = Sample.foundry.plan()
