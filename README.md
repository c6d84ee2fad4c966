# ragged
Reshapes a category hierarchy with skipped levels, early endings and multiple parents into regular
levels whose totals add up.
