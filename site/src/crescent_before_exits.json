{"name":"The Crescent","edge":{"points":[{"x":0,"y":9500},{"x":60000,"y":0},{"x":120000,"y":9500}]},"track_offset":1550,"limits":{"widest_gap":240,"side_room":300,"depth":1500},"tolerance":8,"obstacles":[{"id":1,"kind":"barrier","from":0,"to":14000,"setback":0},{"id":2,"kind":"barrier","from":70000,"to":77000,"setback":1000},{"id":3,"kind":"pillar","from":35550,"to":36450,"setback":1100},{"id":4,"kind":"pillar","from":95550,"to":96450,"setback":1100}],"train_types":[{"id":1,"name":"Six-car","train":{"width":2800,"cars":[{"id":0,"length":17000,"wheelbase":11800,"door_width":1400,"doors":[{"at":2800,"sides":"both"},{"at":8500,"sides":"both"},{"at":14200,"sides":"both"}]},{"id":1,"length":17000,"wheelbase":11800,"door_width":1400,"doors":[{"at":2800,"sides":"both"},{"at":8500,"sides":"both"},{"at":14200,"sides":"both"}]},{"id":2,"length":17000,"wheelbase":11800,"door_width":1400,"doors":[{"at":2800,"sides":"both"},{"at":8500,"sides":"both"},{"at":14200,"sides":"both"}]},{"id":3,"length":17000,"wheelbase":11800,"door_width":1400,"doors":[{"at":2800,"sides":"both"},{"at":8500,"sides":"both"},{"at":14200,"sides":"both"}]},{"id":4,"length":17000,"wheelbase":11800,"door_width":1400,"doors":[{"at":2800,"sides":"both"},{"at":8500,"sides":"both"},{"at":14200,"sides":"both"}]},{"id":5,"length":17000,"wheelbase":11800,"door_width":1400,"doors":[{"at":2800,"sides":"both"},{"at":8500,"sides":"both"},{"at":14200,"sides":"both"}]}]},"east_mark":1120,"west_mark":100},{"id":2,"name":"Shuttle","train":{"width":2800,"cars":[{"id":0,"length":18000,"wheelbase":12400,"door_width":1400,"doors":[{"at":5000,"sides":"both"},{"at":10000,"sides":"both"},{"at":15500,"sides":"both"}]},{"id":1,"length":12500,"wheelbase":8600,"door_width":1600,"doors":[{"at":3000,"sides":"both"},{"at":9500,"sides":"left"}]},{"id":2,"length":15000,"wheelbase":10400,"door_width":1300,"doors":[{"at":2500,"sides":"both"},{"at":7500,"sides":"both"},{"at":12500,"sides":"both"}]}]},"east_mark":850,"west_mark":370}]}
