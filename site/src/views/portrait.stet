// The neighbors' faces.
import ../rules/neighbor { Neighbor }

pub view Portrait(who: Neighbor) {
  <svg viewBox="0 0 64 64" width="56" height="56" class="portrait" aria-hidden="true">
    <rect width="64" height="64" fill="#e8cf9c"/>
    match who {
      :lucien => {
        <Face coat="#40608a"/>
        <ellipse cx="30" cy="18" rx="18" ry="7" fill="#2b2a33" transform="rotate(-10 30 18)"/>
        <path d="M21 42 Q26 35 32 38 Q38 35 43 42 Q37 43 32 40 Q27 43 21 42" fill="#5a4636"/>
        <circle cx="32" cy="35" r="3.2" fill="#d9705e"/>
      }
      :margot => {
        <ellipse cx="32" cy="36" rx="18" ry="16" fill="#7a3b1e"/>
        <Face coat="#6b7a36"/>
        <ellipse cx="32" cy="20" rx="26" ry="5" fill="#c9952f"/>
        <path d="M19 19 Q20 6 32 6 Q44 6 45 19" fill="#d9a941"/>
        <path d="M19 17 H45" stroke="#8a2440" stroke-width="3"/>
      }
      :odile => {
        <circle cx="32" cy="11" r="7" fill="#f4f1ec"/>
        <Face coat="#5b2a4a"/>
        <path d="M17 32 Q15 14 32 14 Q49 14 47 32 Q42 24 32 20 Q22 24 17 32" fill="#fbfaf7"/>
        for x in [26, 38] {
          <circle cx={x} cy="31" r="4.6" fill="none" stroke="#4a3828"/>
        }
      }
    }
  </svg>
}

view Face(coat: Literal) {
  <ellipse cx="32" cy="66" rx="24" ry="18" fill={coat}/>
  <ellipse cx="32" cy="33" rx="14" ry="16" fill="#efbd96"/>
  for x in [26, 38] { <circle cx={x} cy="31" r="1.5" fill="#33241c"/> }
  for x in [23, 41] { <circle cx={x} cy="38" r="3" fill="#e89c82"/> }
  <path d="M28 42 Q32 45 36 42" fill="none" stroke="#8f4435" stroke-width="1.4"/>
}
