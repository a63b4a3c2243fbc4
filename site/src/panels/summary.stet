// The toast that sums up the week that has just ended.
import page
import widgets/toasts
import ../rules/weather { minutes_per_week }
import ../session
import ../story

// A replay takes this back to 0.
live weeks_done = session.shown.winter.minute / minutes_per_week

task watch_weeks {
  restart on @weeks_done

  sum_up()
}

task make_way {
  run while session.is_comparing

  sum_up.stop()
}

// Only a toast with a button can be taken back, by stopping the action that waits for it. This one
// needs no button, so that's left empty, and the styles hide it.
action sum_up() {
  restart if running

  if @weeks_done == 0 or session.is_comparing { return }
  _ = await toasts.show_with_button(
    story.sum_up(session.shown.winter, @weeks_done),
    "",
    duration: 12s,
  )
}

// The styles keep the toast off the bill and its buttons, wherever those have been scrolled to.
pub view Summary() {
  var top = 0.0
  var bottom = 0.0

  task follow_bill {
    run while sum_up.running

    await page.watch_rect(".weighing", found => {
      if found is some(box) { (@top, @bottom) = (box.y, box.y + box.height) }
    })
  }

  <toasts.ToastList style.--bill-top="{@top}px" style.--bill-bottom="{@bottom}px"/>
}
