{
  "budget": 19550000,
  "reserve": 50000,
  "max_loss_per_student": 150,
  "base_per_student": 9000,
  "enrollment_weights": {"primary": 1, "secondary": 1.25},
  "loading_weights": {"low_ses": 0.3, "indigenous": 0.2},
  "allowances": {
    "small_primary": {"amount": 150000, "full_up_to": 15, "none_from": 300},
    "small_secondary": {"amount": 240000, "full_up_to": 100, "none_from": 700}
  }
}
