test charge {
  1.25, 100, 0                     => Charge { billed_clicks: 0, total: 0 }
  1.25, 100, 79                    => Charge { billed_clicks: 79, total: 98.75 }
  1.25, 100, 80                    => Charge { billed_clicks: 80, total: 100 }
  1.25, 100, 81                    => Charge { billed_clicks: 80, total: 100 }
  3, 0, 500                        => Charge { billed_clicks: 0, total: 0 }
  3, 10, 500                       => Charge { billed_clicks: 3, total: 9 }
  10_000, 100_000_000, 100_000_000 => Charge { billed_clicks: 10_000, total: 100_000_000 }
}
