// The piece as it is now, and what will happen in its pans.
import ../rules/forecast { Forecast }
import ../rules/pan { Burner, Pan }
import ../rules/piece { Piece }

// A pan on the stove, with what will happen in it.
pub data Track { key burner: Burner, pan: Pan, forecast: Forecast }

// The kept piece takes the place of this bare one before anything is drawn.
pub var piece = Piece { seconds: 30, pans: Map() }

pub live tracks = Burner.all.filter_map(burner => {
  some(Track { burner, pan: try @piece.pans.get(burner), forecast: try @piece.forecast_on(burner) })
})

pub live fates = @tracks.flat_map(track => track.forecast.fates)
pub live muted = @tracks.filter(track => track.pan.is_muted).map(track => track.burner)

// Returns the piece as it was. This is only for `transport.change_piece`, which keeps the pass in
// step with it.
pub fn swap(take changed: Piece) -> Piece { replace(edit @piece, changed) }
