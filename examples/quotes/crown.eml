From: Crown Exteriors <bids@crown.example>
To: estimator@contractor.example
Date: Tue, 5 Jan 2027 11:20:00 -0600
Subject: Re: 12 Elm St
MIME-Version: 1.0
Content-Type: multipart/mixed; boundary=next

--next
Content-Type: text/plain

Our quote is attached.
--next
Content-Type: text/csv
Content-Disposition: attachment; filename="quote.csv"

Total,Valid days
10800,14
--next--
