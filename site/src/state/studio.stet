// The piece that's being composed.
import ../rules/examples { Example }
import ../rules/forecast { Forecast }
import ../rules/pan { Burner, Pan }

// A pan on the stove, with what will happen in it.
pub data Track { key burner: Burner, pan: Pan, forecast: Forecast }

pub var piece = Example.matinee.piece()

pub live tracks = Burner.all.filter_map(burner => {
  some(Track { burner, pan: try @piece.pans.get(burner), forecast: try @piece.forecast_on(burner) })
})
