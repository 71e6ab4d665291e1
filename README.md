# Worse Than the Usual Commute

A radio traffic service that compares current journey times with similar past days, and ranks the
delays that are unusual enough to mention on air. It's an HTTP service on Postgres.
