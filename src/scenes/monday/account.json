{
  "complete": false,
  "records": 5,
  "records_reused": 1,
  "records_outside_dates": 0,
  "records_without_dates": 0,
  "cap": 4,
  "windows": [
    {
      "number": 1,
      "since": "2020-09-13T12:26:40Z",
      "until": "2020-09-13T12:26:41Z",
      "filters": [],
      "server_count": 6,
      "distinct_records": 5,
      "was_split": true,
      "status": "does_not_add_up"
    },
    {
      "number": 2,
      "piece_of": 1,
      "since": "2020-09-13T12:26:40Z",
      "until": "2020-09-13T12:26:41Z",
      "filters": [
        "score:0..3"
      ],
      "server_count": 6,
      "distinct_records": 4,
      "was_split": true,
      "status": "incomplete_pieces"
    },
    {
      "number": 3,
      "piece_of": 2,
      "since": "2020-09-13T12:26:40Z",
      "until": "2020-09-13T12:26:41Z",
      "filters": [
        "score:0..1"
      ],
      "server_count": 3,
      "distinct_records": 2,
      "was_split": false,
      "status": "miscounted",
      "error": "a record had a fraction, and a --split-by range only has whole numbers"
    },
    {
      "number": 4,
      "piece_of": 2,
      "since": "2020-09-13T12:26:40Z",
      "until": "2020-09-13T12:26:41Z",
      "filters": [
        "score:2..3"
      ],
      "server_count": 3,
      "distinct_records": 2,
      "was_split": false,
      "status": "miscounted",
      "error": "a record had no usable id, and was left out"
    }
  ]
}
