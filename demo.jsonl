{"id":1,"op":"create","scenario":"base","building":{"rooms":["corridor","lab"],"openings":[{"name":"door","from":"corridor","to":"lab","coefficient":20,"open_coefficient":1500,"required":"forward","min_drop":10},{"name":"lobby","from":"corridor","to":"outside","coefficient":30},{"name":"window","from":"outside","to":"lab","coefficient":5}],"fans":[{"name":"corridor-supply","from":"outside","to":"corridor","flow":190},{"name":"lab-supply","from":"outside","to":"lab","flow":300},{"name":"exhaust","from":"lab","to":"outside","flow":420}]}}
{"id":2,"op":"study","scenario":"base"}
{"id":3,"op":"fork","scenario":"outage","parent":"base","changes":[{"stop":"exhaust"},{"open":"door"}]}
{"id":4,"op":"solve","scenario":"outage"}
