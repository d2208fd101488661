{
 "reports": [
  {
   "id": "066491781ec57078fc855fabdc884067",
   "team": "Body",
   "details": {
    "name": "Door",
    "ships_on": "3000-06-15",
    "currency": "usd"
   },
   "goal": {
    "target": {
     "region_id": "066491781ec18805bdcc5176213a0402",
     "percent": 75.0
    },
    "region": {
     "name": "North",
     "countries": [
      "MX",
      "US"
     ]
    },
    "analyst": "Ana"
   },
   "split": {
    "local": 450000,
    "owed": 550000,
    "total": 1000000
   },
   "verdict": "unproven",
   "fewest_count": 2
  },
  {
   "id": "066491781ed8f865ba3a2d8c8cf8799b",
   "team": "Body",
   "details": {
    "name": "Hatch",
    "ships_on": "3000-06-15",
    "currency": "usd"
   },
   "goal": {
    "target": {
     "region_id": "066491781ec18805bdcc5176213a0402",
     "percent": 45.0
    },
    "region": {
     "name": "North",
     "countries": [
      "MX",
      "US"
     ]
    },
    "analyst": "Ana"
   },
   "split": {
    "local": 450000,
    "owed": 550000,
    "total": 1000000
   },
   "verdict": "passes",
   "fewest_count": 0
  }
 ],
 "register": [
  {
   "id": "066491781f46585975a5871cb2a28fcd",
   "supplier": "Elm",
   "part_number": "E-1",
   "country": "United States",
   "valid_from": "3000-01-01",
   "expires": "3000-12-31",
   "reference": "",
   "analyst": "Ana",
   "recorded_at": "2027-01-08T16:30:08.615Z",
   "validity": "withdrawn",
   "withdrawal": "Ana: Unsigned"
  },
  {
   "id": "066491781f36b837ca9383539fc4f796",
   "supplier": "Acme",
   "part_number": "A-2",
   "country": "United States",
   "valid_from": "3000-01-01",
   "expires": "3000-12-31",
   "reference": "R-1",
   "analyst": "Ana",
   "recorded_at": "2027-01-08T16:30:08.611Z",
   "validity": "upcoming",
   "withdrawal": ""
  },
  {
   "id": "066491781f2330362a8f44167f8451ce",
   "supplier": "Acme",
   "part_number": "A-1",
   "country": "United States",
   "valid_from": "3000-01-01",
   "expires": "3000-12-31",
   "reference": "R-1",
   "analyst": "Ana",
   "recorded_at": "2027-01-08T16:30:08.606Z",
   "validity": "upcoming",
   "withdrawal": ""
  },
  {
   "id": "066491781f07d8c30754b5e53cd2a704",
   "supplier": "Oak",
   "part_number": "O-1",
   "country": "United States",
   "valid_from": "3000-01-01",
   "expires": "3000-12-31",
   "reference": "",
   "analyst": "Ana",
   "recorded_at": "2027-01-08T16:30:08.599Z",
   "validity": "upcoming",
   "withdrawal": ""
  }
 ]
}
