{
  "source": {"preset": "mysql"},
  "destination": {"preset": "postgres_csv", "header": true},
  "columns": [
    {"name": "id", "type": "integer", "nullable": false},
    {"name": "note", "type": "varchar(20)", "truncate": true},
    {"name": "price", "type": "decimal(6,2)", "round": "half_even"},
    {"name": "shipped", "type": "date", "zero_date": "missing"}
  ]
}
