# Courier Handoff Delays

An HTTP service on Postgres that carries a late grocery van's delay through every handoff that
follows, and advises which scooter couriers should wait and which should leave.
