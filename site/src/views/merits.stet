// The four stars, with those that an outing earns filled in.
import icons { Icon }
import ../rules/outing { Merit, Outing }

pub view Merits(outing: Outing, ...ul) {
  <ul class="merits" ...>
    for merit in Merit.all key merit {
      is_earned = outing.earns(merit)
      <li class.earned={is_earned}>
        <span role="img" aria-label={if is_earned { "Earned" } else { "Missed" }}>
          <Icon name={icons.star}/>
        </span>
        {merit.title}
      </li>
    }
  </ul>
}
