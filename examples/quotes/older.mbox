From - Wed Jan  6 08:00:00 2027
From: Dale & Sons <dale@dale.example>
To: estimator@contractor.example
Date: Tue, 1 Dec 2026 16:45:00 -0600
Subject: Re: 12 Elm St

Total: $9,500, valid for 30 days.

From - Wed Jan  6 08:00:00 2027
From: Best Tops <sales@best.example>
To: estimator@contractor.example
Date: Wed, 30 Dec 2026 10:05:00 -0600
Subject: Re: 12 Elm St

Price: $4.00 per sq ft
Valid for: 21 days
