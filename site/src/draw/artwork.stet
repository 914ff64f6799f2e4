// Furniture and the mover, as they look from above. A pace is 40 units, and a piece lies with its
// length from west to east.
import ../furniture { Kind }

pub view Artwork(kind: Kind) {
  match kind {
    :piano => <Piano/>
    :dining_table => <DiningTable/>
    :bed => <Bed/>
    :sofa => <Sofa/>
    :bench => <Bench/>
    :trunk => <Trunk/>
    :armchair => <Armchair/>
    :fern => <Fern/>
    :cat => <Cat/>
  }
}

view Piano() {
  <path
    d="M4 73V22C4 8 13 3 26 3c14 0 19 9 22 18 3 10 10 11 17 13 8 2 11 8 11 16v23q0 4-4 4H8q-4 0-4-4Z"
    fill="#17141b"
    stroke="#fff3d6"
    stroke-width="1.6"
  />
  <path
    d="M10 53V23c0-10 6-14 16-14 10 0 14 7 16 14 4 13 14 14 21 16 5 2 7 5 7 10v4Z"
    fill="#d9a441"
    stroke="none"
  />
  <path
    d="M15 53V15M20 53V11M25 53V10M30 53V11M35 53V14M40 53V22M45 53V31M50 53V35M55 53V38M60 53V40M65 53V42"
    stroke="#7c5316"
    stroke-width="0.9"
  />
  <path d="M10 53V23c0-10 6-14 16-14L21 53Z" fill="#2c2833" stroke="none"/>
  <path d="M31 51h9v8h-9ZM40 51h9v8h-9Z" fill="#fffaf0" stroke-width="0.5"/>
  <rect x="9" y="62" width="62" height="13" fill="#fffaf0" stroke="none"/>
  <path d="M9 68.5h62" stroke="#8d8578" stroke-width="13" stroke-dasharray="0.5 3.93"/>
  <path
    d="M12 66h62"
    stroke="#17141b"
    stroke-width="8"
    stroke-dasharray="2.6 1.83 2.6 6.26 2.6 1.83 2.6 1.83 2.6 6.26"
  />
}

view DiningTable() {
  <rect x="4" y="4" width="72" height="72" rx="20" fill="#7a4629"/>
  <path d="M40 8 72 40 40 72 8 40Z" fill="#fbf3df" stroke="none"/>
  for turn in 0..4 {
    <circle
      cx="40"
      cy="20"
      r="6.5"
      fill="white"
      stroke="#5b84b8"
      transform="rotate({turn * 90} 40 40)"
    />
  }
  <circle cx="40" cy="40" r="6" fill="#e58a3a"/>
}

view Bed() {
  <rect x="3" y="4" width="114" height="72" rx="5" fill="#7a4629"/>
  <rect x="7" y="8" width="103" height="64" rx="4" fill="#fbf3df"/>
  <rect x="89" y="12" width="17" height="25" rx="6" fill="white"/>
  <rect x="89" y="43" width="17" height="25" rx="6" fill="white"/>
  <rect x="7" y="7" width="74" height="66" rx="4" fill="#d9788a"/>
  <path d="M24 8v64M41 8v64M58 8v64M8 29h66M8 51h66" stroke="#f3b9bd" stroke-dasharray="3 2"/>
  <rect x="72" y="7" width="10" height="66" rx="2" fill="#f3d3cf"/>
}

view Sofa() {
  <rect x="3" y="4" width="114" height="32" rx="9" fill="#1f6f7d"/>
  for seat in 0..3 {
    <rect x={14 + seat * 31} y="14" width="30" height="22" rx="4" fill="#3fa0a8"/>
  }
  <rect x="17" y="11" width="13" height="13" rx="3" fill="#f2bd55" transform="rotate(-18 23 17)"/>
}

view Bench() {
  <rect x="3" y="7" width="74" height="26" rx="4" fill="#7a4629"/>
  <rect x="8" y="10" width="64" height="20" rx="6" fill="#8d62ab"/>
  <path
    d="M20 20h.1M33 20h.1M47 20h.1M60 20h.1"
    stroke="#ecd6f5"
    stroke-width="3"
    stroke-linecap="round"
  />
}

view Trunk() {
  <rect x="4" y="5" width="72" height="30" rx="4" fill="#2f5688"/>
  <path d="M17 5h7v30h-7ZM56 5h7v30h-7Z" fill="#b67a3e"/>
  <rect x="35" y="26" width="10" height="9" rx="1" fill="#f2bd55"/>
  <rect
    x="31"
    y="10"
    width="15"
    height="9"
    fill="#fbf3df"
    stroke="none"
    transform="rotate(-8 38 14)"
  />
}

view Armchair() {
  <rect x="4" y="4" width="32" height="31" rx="10" fill="#bd6a24"/>
  <rect x="11" y="13" width="18" height="23" rx="4" fill="#eaa24a"/>
}

view Fern() {
  <circle cx="20" cy="20" r="11" fill="#9d4f2e"/>
  for frond in 0..9 {
    <path
      d="M20 20c-6-5-4-13 0-18 4 5 6 13 0 18Z"
      fill={if frond % 2 == 0 { "#4f9a4a" } else { "#79bb5c" }}
      stroke="#24552b"
      stroke-width="0.8"
      transform="rotate({frond * 160} 20 20)"
    />
  }
}

view Cat() {
  <circle cx="20" cy="20" r="17.5" fill="#f6e7c5"/>
  <ellipse cx="21" cy="18" rx="13" ry="11" fill="#e58a3a"/>
  <path d="m20 8 1 5m6-4-2 5m7 0-4 3" stroke="#a9531c" stroke-width="1.8"/>
  <path
    d="M32 23c-1 9-9 11-16 9"
    fill="none"
    stroke="#a9531c"
    stroke-width="4.5"
    stroke-linecap="round"
  />
  <path d="M7 21 6 13l6 3h4l6-3-1 8c2 10-16 10-14 0Z" fill="#f2a659" stroke-linejoin="round"/>
  <path d="M9.5 22q1.5 1.5 3 0m3 0q1.5 1.5 3 0" fill="none" stroke-width="1"/>
}

// The mover faces south.
pub view MoverArtwork() {
  <circle cx="20" cy="20" r="19" fill="#fff6e0" fill-opacity="0.55" stroke="white"/>
  <path d="M8 18v12M32 18v12" stroke="#1f4fa3" stroke-width="6.5" stroke-linecap="round"/>
  <circle cx="8.5" cy="33" r="3.3" fill="#f0bd96"/>
  <circle cx="31.5" cy="33" r="3.3" fill="#f0bd96"/>
  <ellipse cx="20" cy="17" rx="15" ry="8" fill="#2f6fd6"/>
  <path d="M12.5 21c0 11 15 11 15 0Z" fill="#8e1f27"/>
  <circle cx="20" cy="18" r="8.5" fill="#e03a3a"/>
  <circle cx="20" cy="18" r="1.5" fill="#fff6e0" stroke="none"/>
}
