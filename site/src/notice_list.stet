// The notices to the person who is signed in.
import icons { Icon }
import ../../share/wording
import ../../src/notices

pub view NoticeList(unread: List<notices.Shown>) {
  <div class="notices" tabindex="-1">
    for notice in unread {
      <div class="notice">
        <Icon name={icons.megaphone}/>
        <div>
          <p>
            <b>{notice.heading}</b> " "
            <small class="muted">"Sent {wording.month_and_day(notice.sent_on)}"</small>
          </p>
          <ul>
            for i, line in notice.lines key i { <li>{line}</li> }
          </ul>
        </div>
        <button
          class="small"
          aria-label="Dismiss: {notice.heading}"
          on.click={await Server.notices.dismiss(notice.id)}
        >
          "Got it"
        </button>
      </div>
    }
  </div>
}
