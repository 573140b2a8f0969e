Standing on 2026-04-08

Rights of appeal that lapse within 14 days
  cameras/2: 7 days left. Appeal to City Clerk by 2026-04-15 against the silence of Alder Police since 2026-03-16.

Silence that counts as refusal
  cameras/1: City Clerk had to rule by 2026-03-30.
  cameras/2: Alder Police had to answer by 2026-03-16.

Records to chase
  cameras/5: With Alder Police. Records are due by 2026-04-13. Granted on 2026-03-13, and promised by 2026-04-06.

Events to check
  cameras/2: "extended" of 2026-03-18: ignored, since the deadline had already passed.

cameras: Traffic cameras, sent 2026-03-02
  1: Vendor contract [appeal refused by silence]
      With Alder Police.
      Arrived 2026-03-10: 12 pages, with the prices blacked out
      Appealed to City Clerk on 2026-03-16 over the decision of Alder Police. A ruling was due by 2026-03-30.
      Appeal to Ombudsman at any time against the lack of a ruling since 2026-03-30 on the decision of Alder Police.
  2: Emails with the vendor [refused by silence]
      With Alder Police. An answer was due by 2026-03-16.
      Arrived 2026-03-12: 40 emails
      Appeal to City Clerk by 2026-04-15 against the silence of Alder Police since 2026-03-16.
  3: Audit logs [released]
      With Alder Police.
      Arrived 2026-03-13: all of the records
  4: Highway camera sites [awaiting your fee]
      With State Roads. The clock is stopped.
      Pay the fee of 2026-03-25 by 2026-05-24: $45.00
      Appeal to Records Board by 2026-06-23 against the fee of State Roads on 2026-03-25.
  5: Training manuals [granted]
      With Alder Police. Records are due by 2026-04-13.
      Granted on 2026-03-13, and promised by 2026-04-06.
