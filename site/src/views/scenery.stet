// The backyard, as a picture 600 wide and 210 high. The children are drawn on its lawn.
import ../rules/players { Player }

// The sun goes down as `lateness` goes from 0 to 1.
pub view Scenery(lateness: F64, label: Str, children: view()) {
  <svg
    class="scenery"
    viewBox="0 0 600 210"
    preserveAspectRatio="xMidYMid slice"
    role="img"
    aria-label={label}
  >
    <defs>
      <linearGradient id="afternoon" x2="0" y2="1">
        <stop stop-color="#8fcbe8"/>
        <stop offset="1" stop-color="#fdf0c8"/>
      </linearGradient>
      <linearGradient id="dusk" x2="0" y2="1">
        <stop stop-color="#6f5aa0"/>
        <stop offset="0.8" stop-color="#ff9d5c"/>
      </linearGradient>
    </defs>
    <rect width="600" height="110" fill="url(#afternoon)"/>
    <rect width="600" height="110" fill="url(#dusk)" opacity={lateness * lateness}/>
    <circle cx="345" cy={28.0 + 54.0 * lateness} r="30" fill="#fff0b8" opacity="0.4"/>
    <circle cx="345" cy={28.0 + 54.0 * lateness} r="19" fill="#ffe58f"/>
    <path d="M210 38a9 9 0 0 1 12-10 14 14 0 0 1 26-2 9 9 0 0 1 14 12z" fill="#fff" opacity="0.7"/>
    <Neighbours/>
    <rect y="84" width="600" height="40" fill="#4f7f4c"/>
    for paling in 0..34 {
      <path d="M{paling * 18} 124V81l8-5 8 5v43z" fill="#f6f0df"/>
    }
    <rect y="122" width="600" height="88" fill="#74b055"/>
    for stripe in 0..6 {
      <path d="M{stripe * 100 + 20} 122h50L{stripe * 140 - 22} 210h-70z" fill="#7fba5e"/>
    }
    <path d="M95 160h425l30 38H62z" fill="#d9d290" opacity="0.85"/>
    <path d="M160 160l-20 38M432 160l20 38" stroke="#fff" stroke-width="2" opacity="0.8"/>
    <Bin/>
    <Dog/>
    children()
  </svg>
}

view Neighbours() {
  <rect x="470" y="50" width="130" height="40" fill="#f3e3c6"/>
  <rect x="565" y="10" width="12" height="22" fill="#8d4a38"/>
  <path d="M455 53l50-33h95v33z" fill="#b25d45"/>
  <path d="M492 59h22v16h-22zM545 59h22v16h-22z" fill="#ffd779"/>
  <rect x="40" y="45" width="13" height="45" fill="#77553a"/>
  <circle cx="14" cy="40" r="30" fill="#3b7a45"/>
  <circle cx="80" cy="38" r="26" fill="#3b7a45"/>
  <circle cx="46" cy="24" r="34" fill="#4a8f50"/>
}

// The wheelie bin has the stumps chalked on it.
view Bin() {
  <g transform="translate(516 184)">
    <path d="M-16-44h32L12 0h-24z" fill="#2c5238"/>
    <rect x="-19" y="-49" width="38" height="6" rx="2" fill="#f0c23c"/>
    <path d="M-6-6v-27M0-6v-27M6-6v-27M-7-36H7" stroke="#fff" stroke-width="2"/>
    <circle cx="13" cy="-3" r="5" fill="#222"/>
  </g>
}

view Dog() {
  <g transform="translate(566 146) scale(-1 1)" fill="#8a5a32">
    <path d="M-11-9V0M9-9V0M-13-13l-7-8" stroke="#8a5a32" stroke-width="4" stroke-linecap="round"/>
    <rect x="-15" y="-17" width="29" height="11" rx="5"/>
    <circle cx="14" cy="-20" r="7"/>
    <rect x="16" y="-21" width="10" height="6" rx="3" fill="#e8cfa8"/>
    <ellipse cx="10" cy="-20" rx="3" ry="6" fill="#573619"/>
    <circle cx="17" cy="-22" r="1" fill="#222"/>
  </g>
}

pub view Lineup(players: [Player]) {
  spacing = min(56, 440 / max(1, players.size))

  for at, player in players {
    x = 280 + (2 * at + 1 - players.size) * spacing / 2
    <Figure player={player} pose={if at % 4 == 0 { :backing_up } else { :cheering }} x={x} y={196}/>
  }
}

pub type Pose = bowling | backing_up | facing | cheering

// Someone in their side's colours, with their feet at (x, y). Children are drawn smaller.
pub view Figure(player: Player, pose: Pose, x: Int, y: Int) {
  size = if player.allowance.is_for_child() { 0.8 } else { 1.15 }
  across = if pose == :facing { -size } else { size }

  <g class="figure side-{player.team.name}" transform="translate({x} {y}) scale({across} {size})">
    <ellipse rx="19" ry="4" opacity="0.15"/>
    <path class="limb" d="M-5-24l-4 22M5-24l4 22"/>
    <path d="M-11-32h22l2 15H2l-2-5-2 5h-11z" fill="#fffaf0"/>
    match pose {
      :bowling => {
        <path class="limb" d="M-7-52l-13-22M8-51l15 6"/>
        <circle cx="-22" cy="-79" r="4.5" fill="#dff04a" stroke="#7d8a1c"/>
      }
      :cheering => <path class="limb" d="M-8-52l-12-20M8-52l12-20"/>
      :backing_up | :facing => {}
    }
    <rect class="kit" x="-12" y="-57" width="24" height="28" rx="7"/>
    if pose is :backing_up | :facing {
      <path d="M15-36l3 12" stroke="#333" stroke-width="3"/>
      <path d="M18-24l5 20" stroke="#b9803a" stroke-width="9" stroke-linecap="round"/>
      <path class="limb" d="M-4-49l19 13M9-50l6 13"/>
    }
    <circle cy="-67" r="10" fill="#d9a273"/>
    <path d="M2-67v1M7-67v1M2-62q2 2 5 0" fill="none" stroke="#3a2414" stroke-linecap="round"/>
    <path class="kit" d="M-10.5-70a10.5 10 0 0 1 20.5-3h8v3z"/>
  </g>
}
