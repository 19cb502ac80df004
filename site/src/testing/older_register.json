{"lab":{"waiting_days":60,"paints":{"all":[
{"name":"Red","letter":"R","color":"#e02b2b","is_in_stock":true},
{"name":"Orange","letter":"O","color":"#ff8a1f","is_in_stock":true},
{"name":"Yellow","letter":"Y","color":"#ffe135","is_in_stock":true},
{"name":"White","letter":"W","color":"#ffffff","is_in_stock":true},
{"name":"Green","letter":"G","color":"#1fb25a","is_in_stock":true},
{"name":"Blue","letter":"B","color":"#256bf0","is_in_stock":true},
{"name":"Violet","letter":"V","color":"#9b4de8","is_in_stock":true},
{"name":"Pink","letter":"P","color":"#ff8fd0","is_in_stock":true},
{"name":"Cyan","letter":"C","color":"#45dcf0","is_in_stock":true}],
"lookalikes":[[0,1],[2,3],[5,6]]},
"catalog":{"patterns":[
{"name":"Rings","figure":{"shape":"rings","repeats":4}},
{"name":"Spokes","figure":{"shape":"spokes","repeats":4}},
{"name":"Checks","figure":{"shape":"checks","repeats":4}},
{"name":"Dots","figure":{"shape":"dots","repeats":4}},
{"name":"Rising","figure":{"shape":"rising","repeats":4}},
{"name":"Falling","figure":{"shape":"falling","repeats":4}}],"experiments":[
{"name":"E1","question":"","design":{"first":0,"second":1,"also_unseen":[],"has_control":false,"trials":4},"is_open":true},
{"name":"E2","question":"","design":{"first":2,"second":3,"also_unseen":[],"has_control":false,"trials":4},"is_open":true},
{"name":"E3","question":"","design":{"first":4,"second":5,"also_unseen":[0],"has_control":false,"trials":4},"is_open":true}]},"bees":[
{"mark":{"left":0,"right":3,"abdomen":5},"marked_at":"2026-12-21T09:00:00.000Z","last_sign_at":"2026-12-21T09:00:00.000Z","name":"","notes":""},
{"mark":{"left":1,"right":3,"abdomen":7},"marked_at":"2026-12-21T09:00:00.000Z","last_sign_at":"2026-12-21T09:00:00.000Z","name":"","notes":""},
{"mark":{"left":7,"right":7,"abdomen":7},"marked_at":"2026-12-21T09:00:00.000Z","last_sign_at":"2026-12-21T09:00:00.000Z","name":"","notes":""},
{"mark":{"left":8,"right":8,"abdomen":8},"marked_at":"2026-12-21T09:00:00.000Z","last_sign_at":"2027-02-24T09:00:00.000Z","name":"","notes":""},
{"mark":{"left":0,"right":4,"abdomen":5},"marked_at":"2027-02-21T09:00:00.000Z","last_sign_at":"2027-02-22T09:00:00.000Z","name":"","notes":""},
{"mark":{"left":0,"right":4,"abdomen":7},"marked_at":"2027-02-21T09:00:00.000Z","last_sign_at":"2027-02-22T09:00:00.000Z","name":"","notes":""},
{"mark":{"left":7,"right":7,"abdomen":7},"marked_at":"2027-02-21T09:00:00.000Z","last_sign_at":"2027-02-22T09:00:00.000Z","name":"","notes":"","exclusion":{"at":"2027-02-25T09:00:00.000Z","reason":"Side bias","dropped_from":[]}},
{"mark":{"left":8,"right":4,"abdomen":8},"marked_at":"2027-02-21T09:00:00.000Z","last_sign_at":"2027-02-22T09:00:00.000Z","name":"","notes":""},
{"mark":{"left":0,"right":2,"abdomen":5},"marked_at":"2027-02-25T09:00:00.000Z","last_sign_at":"2027-02-25T09:00:00.000Z","name":"","notes":""},
{"mark":{"left":4,"right":4,"abdomen":4},"marked_at":"2027-02-25T09:00:00.000Z","last_sign_at":"2027-02-25T09:00:00.000Z","name":"","notes":""}],"enrollments":[
{"bee":4,"experiment":0,"group":"a","at":"2027-02-21T09:00:00.000Z"},
{"bee":3,"experiment":2,"group":"a","at":"2027-02-24T09:00:00.000Z"}],"visits":[
{"at":"2027-02-22T09:00:00.000Z","sighting":{"glimpse":{"left":0,"abdomen":5,"is_color_unsure":false,"is_side_unsure":false},"experiment":0,"choice":0},"candidates":[4],"shown":[0,1],"is_trial":true,"is_struck":false},
{"at":"2027-02-22T09:00:00.000Z","sighting":{"glimpse":{"left":0,"abdomen":7,"is_color_unsure":true,"is_side_unsure":false},"experiment":1},"candidates":[5],"shown":[2,3],"is_trial":false,"is_struck":false},
{"at":"2027-02-22T09:00:00.000Z","sighting":{"glimpse":{"left":7,"right":7,"abdomen":7,"is_color_unsure":false,"is_side_unsure":false},"experiment":0},"candidates":[6],"shown":[0,1],"is_trial":false,"is_struck":false},
{"at":"2027-02-22T09:00:00.000Z","sighting":{"glimpse":{"left":8,"abdomen":8,"is_color_unsure":false,"is_side_unsure":false},"experiment":0},"candidates":[7],"shown":[0,1],"is_trial":false,"is_struck":false},
{"at":"2027-02-23T09:00:00.000Z","sighting":{"glimpse":{"left":8,"right":8,"abdomen":8,"is_color_unsure":false,"is_side_unsure":false}},"candidates":[3],"shown":[],"is_trial":false,"is_struck":false},
{"at":"2027-02-24T09:00:00.000Z","sighting":{"glimpse":{"left":8,"right":8,"abdomen":8,"is_color_unsure":false,"is_side_unsure":false},"experiment":2,"choice":4},"candidates":[3],"shown":[4,5],"is_trial":true,"is_struck":false},
{"at":"2027-02-24T09:00:00.000Z","sighting":{"glimpse":{"left":4,"right":4,"abdomen":4,"is_color_unsure":false,"is_side_unsure":false}},"candidates":[],"shown":[],"is_trial":false,"is_struck":false},
{"at":"2027-02-24T09:00:00.000Z","sighting":{"glimpse":{"left":6,"right":6,"abdomen":6,"is_color_unsure":false,"is_side_unsure":false}},"candidates":[],"shown":[],"is_trial":false,"is_struck":false}]},"is_sample":false,"edition":0}
