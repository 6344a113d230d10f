// The moving picture of the trip, with its readings and controls.
import icons { Icon }
import ../state/draft
import ../state/playback
import ./depth_plot { DepthMarker, DepthPlot }
import ./format
import ./mine { Ground, Machinery }

pub view Preview() {
  live depth = F64(draft.current.shaft.depth)

  <section class="preview dark" aria-label="Preview">
    <svg
      viewBox="0 0 340 650"
      role="img"
      aria-label="The skips in the shaft, beside their speeds at each depth"
    >
      <Ground/>
      <DepthPlot/>
      <Machinery frame={playback.smooth_frame} bounce={playback.smooth_bounce} depth={@depth}/>
      <DepthMarker frame={playback.smooth_frame}/>
    </svg>
    <dl class="readings">
      <div><dt>{playback.leg.title()}</dt><dd>{format.seconds(playback.tick)}</dd></div>
      <div><dt>"Depth"</dt><dd>"{(@depth - playback.frame.height).to_fixed(1)} m"</dd></div>
      <div><dt>"Speed"</dt><dd>"{playback.frame.speed.to_fixed(1)} m/s"</dd></div>
    </dl>
    <Controls/>
    <small>"The bounce is drawn far larger than life."</small>
  </section>
}

view Controls() {
  <div class="controls">
    <button
      class="icon"
      aria-label={if playback.is_playing { "Pause" } else { "Play" }}
      on.click={playback.toggle()}
    >
      <Icon name={if playback.is_playing { icons.pause } else { icons.play }}/>
    </button>
    <input
      type="range"
      aria-label="Time in the cycle"
      aria-valuetext={format.seconds(playback.tick)}
      min="0"
      max={playback.last_tick}
      value={playback.tick}
      on.input={playback.seek(value)}
    />
    <div class="segmented" role="group" aria-label="Playback speed">
      for rate in [1, 4, 12] {
        <button
          class="small"
          aria-pressed={playback.rate == rate}
          on.click={playback.set_rate(rate)}
        >
          "{rate}×"
        </button>
      }
    </div>
  </div>
}
