# Fresh Proof for Risky Actions

An HTTP service that lets a session's trust fade over time, and picks the least bothersome extra
checks that a sensitive action needs.
