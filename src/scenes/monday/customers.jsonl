{"id":1,"created":1600000000,"score":0.5}
{"id":2,"created":1600000000,"score":0}
{"id":3,"created":1600000000,"score":1}
{"id":4,"created":1600000000,"score":2}
{"id":5,"created":1600000000,"score":3}
