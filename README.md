# Photometer Qualification Scheduler

An HTTP service on Postgres that schedules each spectrophotometer's daily check, and flags the results that were taken while it wasn't qualified. SPEC.md describes it.
