# Galaxy Votes Across Revisions

An HTTP service on Postgres, where volunteers classify galaxies under changing questionnaires, and
scientists publish catalogs of their weighted votes.
