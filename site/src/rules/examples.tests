test "in each example, most kernels pop and every sketch can be followed" {
  piece = each(Example.matinee, Example.tin_roof, Example.cadence, Example.turns).piece()
  for burner, pan in piece.pans {
    forecast = piece.forecast_on(burner) else panic("every pan has a forecast")
    expect forecast.pop_times().size * 10 >= pan.kernel_count() * 8
    expect forecast.standings.count(standing => standing != :on_time) == 0
  }
}
