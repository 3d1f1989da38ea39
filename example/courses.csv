date,title,hours,format,subjects,credentials
2025-02-10,Tax law update,9,live,tax;law,
2025-05-20,Conflicts of interest,2,online,ethics,
2025-09-15,Audit conference,12,live,audit,CPA
2025-11-03,Client confidences,1.5,live,ethics,Bar
2026-04-08,Spreadsheet controls,10,online,audit,
2026-10-12,Estate planning,4,live,tax;law,
2027-01-04,Fraud cases,5,live,audit,
