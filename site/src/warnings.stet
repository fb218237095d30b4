// What booking a time would cost other polls.
import icons { Icon }
import ../../src/rivals { Warning }

pub view Warnings(warnings: [Warning]) {
  for i, warning in warnings key i {
    <p class="cost alert warning">
      if warning.loss == :last_workable_time {
        <Icon name={icons.triangle_alert}/>
      } else {
        <Icon name={icons.hourglass}/>
      }
      <span>
        match warning.loss {
          :last_workable_time => "This would take the last workable time from "
          :last_agreed_time => "This would take the only time agreed so far from "
        }
        if warning.poll is some(rival) {
          <a href="/polls/{rival.id}">{rival.subject}</a>
        } else {
          "a poll that you aren't part of"
        }
        "."
      </span>
    </p>
  }
}
