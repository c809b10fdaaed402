// The finished day, to watch or to wind through.
import icons { Icon }
import ./chart { Chart, first_minute, last_minute }
import ./clock { time_text }
import ./day { Day }
import ./map { MountainMap }
import ./staging { scene_at }

pub view Replay(day: Day) {
  var minute = 12 * 60
  var is_running = false

  task run_clock {
    run while @is_running

    while @minute < last_minute(day) {
      await sleep(25ms)
      @minute += 1
    }

    @is_running = false
  }

  fn start() {
    @minute = first_minute
    @is_running = true
  }

  <section class="replay" aria-label="The whole day">
    <div class="picture">
      <MountainMap scene={scene_at(day, F64(@minute))} time={F64(@minute)} player={none}/>
    </div>
    <div class="timetable">
      <h2>"What really happened"</h2>
      <Chart day={day} minute={@minute}/>
      <div class="controls">
        <button on.click={if @is_running { @is_running = false } else { start() }}>
          if @is_running {
            <Icon name={icons.square}/>"Stop"
          } else {
            <Icon name={icons.play}/>"Play the day"
          }
        </button>
        <input
          type="range"
          aria-label="Time of day"
          aria-valuetext={time_text(@minute)}
          min={first_minute}
          max={last_minute(day)}
          value={edit @minute}
          on.pointerdown={@is_running = false}
        />
        <time>{time_text(@minute)}</time>
      </div>
    </div>
  </section>
}
