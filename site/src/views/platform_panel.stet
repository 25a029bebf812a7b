// The platform in figures, for when a drawing isn't exact enough, or there's only a keyboard.
import ../rules/settings { Setting }
import ../state/document
import ../state/platform
import ./edge_table { EdgeTable }
import ./entry { LengthField, NameField }
import ./exit_table { ExitTable }
import ./obstacle_table { ObstacleTable }

pub view PlatformPanel() {
  <div class="platform-panel">
    <section class="settings">
      <h2>"Station and limits"</h2>
      <div class="setting-fields">
        <NameField
          label="Station name"
          name={document.plan.name}
          on.enter={platform.rename(value)}
        />
        for setting in Setting.all {
          <label>
            {setting.label}
            <LengthField
              label={setting.label}
              length={setting.get(document.plan)}
              unit={setting.unit}
              least={setting.least}
              most={setting.most}
              on.enter={platform.set(setting, value)}
            />
            <small>{setting.hint}</small>
          </label>
        }
      </div>
    </section>
    <div class="works"><ObstacleTable/><ExitTable/></div>
    <EdgeTable/>
  </div>
}
