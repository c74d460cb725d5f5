# Map correction review queue

An HTTP service where surveyors propose map corrections, editors merge them under sheet locks, and
an edition closes only when features match across sheet edges.
