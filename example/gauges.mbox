From ann@dam.example Thu Feb 26 16:02:10 2026
From: ann@dam.example
Date: Thu, 26 Feb 2026 08:02:00 -0800
Subject: Gauge

Storage: 11,900 af
Rain: 0.2 in

From ann@dam.example Sun Mar  1 16:05:41 2026
From: ann@dam.example
Date: Sun, 1 Mar 2026 08:05:00 -0800
Subject: Gauge

Date: March 1, 2026
Storage: 17,110

From ann@dam.example Mon Mar  2 15:40:03 2026
From: ann@dam.example
Date: Mon, 2 Mar 2026 07:40:00 -0800
Subject: Re: Gauge

Sorry, I swapped two digits.

Date: March 1, 2026
Storage: 11,710

> Date: March 1, 2026
> Storage: 17,110

From bob@dam.example Tue Mar  3 16:30:00 2026
From: bob@dam.example
Date: Tue, 3 Mar 2026 08:29:00 -0800
Subject: Gauge

Storage 11,650; rain none

From bob@dam.example Thu Mar  5 17:12:55 2026
From: bob@dam.example
Date: Thu, 5 Mar 2026 09:12:00 -0800
Subject: Gauge

Storage: 78%

From ann@dam.example Mon Mar  9 16:00:20 2026
From: ann@dam.example
Date: Mon, 9 Mar 2026 08:00:00 -0800
Subject: Sheet
MIME-Version: 1.0
Content-Type: multipart/mixed; boundary=part

--part

See attached.
--part
Content-Type: text/csv
Content-Disposition: attachment; filename=march.csv
Content-Transfer-Encoding: base64

RGF0ZSxTdG9yYWdlIChhZiksUmFpbiAoaW4pDQoyMDI2LTAzLTA4LCIxMSw5NjAiLDEuMQ0KMjAy
Ni0wMy0wOSwiMTIsMjQwIix0cmFjZQ0K
--part--

