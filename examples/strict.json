{"witnesses_to_confirm": 3, "fresh_hours": {"road": 6}, "weights": {"F": 0}}
