2,400 sq ft at 6/12 pitch, with 15% waste, on 2027-01-07

Ranking, by cost per square after waste
#  Per square  From             Quoted               Sent        Last day    Source
1     $450.00  Crown Exteriors  $10,800.00 in total  2027-01-05  2027-01-19  crown.eml > quote.csv
2     $460.00  Best Tops        $4.00 per sq ft      2026-12-30  2027-01-20  older.mbox #2
3     $460.00  Acme Roofing     $400.00 per square   2027-01-04  2027-02-03  acme.eml

Expired
From         Quoted              Sent        Last day    Source
Dale & Sons  $9,500.00 in total  2026-12-01  2026-12-31  older.mbox #1
