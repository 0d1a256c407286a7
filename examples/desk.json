{
  "calendars": {
    "USD": {
      "cutoff": {"time": "17:00", "zone": "America/New_York"},
      "weekend": ["sat", "sun"],
      "covers": {"first": "2027-01-01", "last": "2028-12-31"},
      "holidays": {
        "2027-01-01": "New Year's Day",
        "2027-01-18": "Martin Luther King Day",
        "2027-02-15": "Presidents' Day",
        "2027-05-31": "Memorial Day",
        "2027-07-05": "Independence Day",
        "2027-09-06": "Labor Day",
        "2027-10-11": "Columbus Day",
        "2027-11-11": "Veterans Day",
        "2027-11-25": "Thanksgiving",
        "2028-01-17": "Martin Luther King Day",
        "2028-02-21": "Presidents' Day",
        "2028-05-29": "Memorial Day",
        "2028-06-19": "Juneteenth",
        "2028-07-04": "Independence Day",
        "2028-09-04": "Labor Day",
        "2028-10-09": "Columbus Day",
        "2028-11-23": "Thanksgiving",
        "2028-12-25": "Christmas Day"
      }
    },
    "EUR": {
      "cutoff": {"time": "16:00", "zone": "Europe/Berlin"},
      "weekend": ["sat", "sun"],
      "covers": {"first": "2027-01-01", "last": "2028-12-31"},
      "holidays": {
        "2027-01-01": "New Year's Day",
        "2027-03-26": "Good Friday",
        "2027-03-29": "Easter Monday",
        "2028-04-14": "Good Friday",
        "2028-04-17": "Easter Monday",
        "2028-05-01": "Labour Day",
        "2028-12-25": "Christmas Day",
        "2028-12-26": "St Stephen's Day"
      }
    },
    "GBP": {
      "cutoff": {"time": "16:00", "zone": "Europe/London"},
      "weekend": ["sat", "sun"],
      "covers": {"first": "2027-01-01", "last": "2028-12-31"},
      "holidays": {
        "2027-01-01": "New Year's Day",
        "2027-03-26": "Good Friday",
        "2027-03-29": "Easter Monday",
        "2027-05-03": "Early May Bank Holiday",
        "2027-05-31": "Spring Bank Holiday",
        "2027-08-30": "Summer Bank Holiday",
        "2027-12-27": "Christmas Day",
        "2027-12-28": "Boxing Day",
        "2028-01-03": "New Year's Day",
        "2028-04-14": "Good Friday",
        "2028-04-17": "Easter Monday",
        "2028-05-01": "Early May Bank Holiday",
        "2028-05-29": "Spring Bank Holiday",
        "2028-08-28": "Summer Bank Holiday",
        "2028-12-25": "Christmas Day",
        "2028-12-26": "Boxing Day"
      }
    },
    "CAD": {
      "cutoff": {"time": "15:30", "zone": "America/Toronto"},
      "weekend": ["sat", "sun"],
      "covers": {"first": "2027-01-01", "last": "2028-12-31"},
      "holidays": {
        "2027-01-01": "New Year's Day",
        "2027-02-15": "Family Day",
        "2027-03-26": "Good Friday",
        "2027-05-24": "Victoria Day",
        "2027-07-01": "Canada Day",
        "2027-08-02": "Civic Holiday",
        "2027-09-06": "Labour Day",
        "2027-09-30": "Truth and Reconciliation Day",
        "2027-10-11": "Thanksgiving",
        "2027-11-11": "Remembrance Day",
        "2027-12-27": "Christmas Day",
        "2027-12-28": "Boxing Day",
        "2028-01-03": "New Year's Day",
        "2028-02-21": "Family Day",
        "2028-04-14": "Good Friday",
        "2028-05-22": "Victoria Day",
        "2028-07-03": "Canada Day",
        "2028-08-07": "Civic Holiday",
        "2028-09-04": "Labour Day",
        "2028-10-02": "Truth and Reconciliation Day",
        "2028-10-09": "Thanksgiving",
        "2028-11-13": "Remembrance Day",
        "2028-12-25": "Christmas Day",
        "2028-12-26": "Boxing Day"
      }
    }
  },
  "pairs": {
    "EUR/USD": {
      "delays": {"EUR": 2, "USD": 1},
      "rollover": {"time": "17:00", "zone": "America/New_York"}
    },
    "GBP/USD": {
      "delays": {"GBP": 2, "USD": 1},
      "rollover": {"time": "17:00", "zone": "America/New_York"}
    },
    "USD/CAD": {
      "delays": {"USD": 1, "CAD": 1},
      "rollover": {"time": "17:00", "zone": "America/New_York"}
    },
    "EUR/GBP": {
      "delays": {"EUR": 2, "GBP": 2},
      "also_open": ["USD"],
      "rollover": {"time": "17:00", "zone": "America/New_York"}
    }
  }
}
