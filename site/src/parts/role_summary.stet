import ../rules/roles { Role }
import ../words/role_words { hour_name, power }

// A role's face, and beside it its name, hour and power. The parent lays out the two in a row.
pub view RoleSummary(role: Role) {
  <span class="face" aria-hidden="true">{role.emoji}</span>
  <span>
    <strong>{role.title}</strong>
    <span class="hour">" {hour_name(role.hour())}"</span>
    <small>{power(role)}</small>
  </span>
}
