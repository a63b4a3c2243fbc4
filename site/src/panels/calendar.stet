// The time, the week's forecast, and the buttons that set the pace.
import icons { Icon }
import ../playback { Pace }
import ../readings
import ../rules/weather { Forecast, minutes_per_day }
import ../session

table pace_icon(pace: Pace) -> icons.Drawing {
  :paused => icons.pause
  :steady => icons.play
  :fast   => icons.fast_forward
}

table weather_icon(forecast: Forecast) -> icons.Drawing {
  :storm    => icons.cloud_snow
  :flurries => icons.snowflake
  :gray     => icons.cloud
  :bright   => icons.sun
  :bitter   => icons.thermometer_snowflake
  :thaw     => icons.droplets
}

pub view Timing() {
  live minute = session.shown.winter.minute

  <section class="group" aria-label="Time">
    <h2 class="now">
      "{readings.clock(@minute)}, {readings.degrees(session.shown.winter.sky().air)}"
    </h2>
    <div class="row">
      <div class="segmented">
        for pace in Pace.all {
          <button
            aria-label={pace.label}
            data-tip={pace.label}
            aria-pressed={session.shown.playback.pace == pace}
            on.click={session.set_pace(pace)}
          >
            <Icon name={pace_icon(pace)}/>
          </button>
        }
      </div>
      <button
        class="icon"
        aria-label="Replay the week"
        data-tip="Replay the week, with the house as it is now"
        on.click={session.replay()}
      >
        <Icon name={icons.rotate_ccw}/>
      </button>
    </div>
  </section>
}

pub view Week() {
  live today = weather.day_of(session.shown.winter.minute)
  live percent_gone = session.shown.winter.minute % minutes_per_day * 100 / minutes_per_day

  <ol class="week" aria-label="This week's forecast">
    for day in @today / 7 * 7..@today / 7 * 7 + 7 {
      forecast = weather.forecast_for(day)
      <li
        tabindex="0"
        class.past={day < @today}
        class.today={day == @today}
        data-tip={forecast.label}
      >
        <span>{readings.day_name(day).first_bytes(3)}</span>
        <Icon
          name={weather_icon(forecast)}
          class="sky-{forecast.name}"
          role="img"
          aria-label={forecast.label}
        />
        <span>{readings.degrees(forecast.mean)}</span>
        if day == @today { <span class="gone" style.width="{@percent_gone}%"></span> }
      </li>
    }
  </ol>
}
