# activity

Condenses raw field changes into a short history of sessions, bulk actions and reversals.
