# Lawyer's Day Reconstruction

An HTTP service that rebuilds a lawyer's timesheet from her calendar entries, call records and
document editing times. It's being built: SPEC.md has the brief.
