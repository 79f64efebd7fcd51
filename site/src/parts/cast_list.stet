import ../rules/roles { Role }
import ../words/role_words { hour_name, power }

// The roles that might be in play, in the order that they wake.
pub view CastList(cast: [Role]) {
  <ol class="cast-list">
    for role in cast key role {
      <li>
        <span class="face" aria-hidden="true">{role.emoji}</span>
        <span>
          <strong>{role.title}</strong>
          <span class="hour">" {hour_name(role.hour())}"</span>
          <small>{power(role)}</small>
        </span>
      </li>
    }
  </ol>
}
