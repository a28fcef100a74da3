{
  "name": {
    "text": "O’Neil",
    "key": "o’neil"
  },
  "company": {
    "text": "Ash’s",
    "key": "ash’s"
  },
  "has_extra_time": false,
  "memories": {
    "pc\tif it’s a mac\tmacs": {
      "habit": {
        "step": "minute",
        "since": "2027-01-15T08:00:00.000Z"
      },
      "answered_at": "2027-01-15T08:00:00.000Z",
      "rights": 0,
      "slips": 1,
      "misses": 0,
      "timeouts": 0
    },
    "mail\t\tchat": {
      "lesson": {
        "step": "moment",
        "since": "2027-01-15T08:00:00.000Z"
      },
      "answered_at": "2027-01-15T08:00:00.000Z",
      "rights": 0,
      "slips": 0,
      "misses": 1,
      "timeouts": 0
    }
  }
}
