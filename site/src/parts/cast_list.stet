import ../rules/roles { Role }
import ./role_summary { RoleSummary }

// The roles that might be in play, in the order that they wake.
pub view CastList(cast: [Role]) {
  <ol class="cast-list">
    for role in cast key role { <li><RoleSummary role={role}/></li> }
  </ol>
}
