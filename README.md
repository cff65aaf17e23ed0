# Dispatch Release Desk

An HTTP service on Postgres, where a dispatcher and a captain cosign each flight's release.
