From: Acme Roofing <bob@acme.example>
To: estimator@contractor.example
Date: Mon, 4 Jan 2027 09:00:00 -0600
Subject: Re: 12 Elm St

We'd be at $400 per square, tear-off included. That's good for 30 days.

Bob
