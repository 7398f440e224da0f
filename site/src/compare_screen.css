label.row { flex-wrap: nowrap; width: auto }
select { width: auto }
