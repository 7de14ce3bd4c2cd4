[
  {"id": 1, "name": "Ann Lée", "location": "Sec. A, No. 12", "buried": "1890", "capacity": 3},
  {"id": 2, "name": "Bob Lée", "location": "a/012", "buried": "1890-05-02"},
  {"id": 3, "name": "Cy Orr", "location": "7, Old Ground", "buried": "1901-03", "capacity": 2}
]
