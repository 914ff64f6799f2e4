// The patterns that floors and walls are filled with. Each is one pace square.

pub view Textures() {
  <svg class="textures" aria-hidden="true">
    <defs>
      <Square id="parlor" color="#b5474d">
        <path d="M20 4 36 20 20 36 4 20Z" fill="none" stroke="#c9625f" stroke-width="1.5"/>
        <path
          d="M20 15l5 5-5 5-5-5ZM0-3l3 3-3 3-3-3ZM40-3l3 3-3 3-3-3ZM0 37l3 3-3 3-3-3ZM40 37l3 3-3 3-3-3Z"
          fill="#db9a6c"
        />
      </Square>
      <Square id="music" color="#e6bd83">
        <path d="M0 0h20v20H0ZM20 20h20v20H20Z" fill="#dfb276"/>
        <path
          d="M0 6.7h20M0 13.3h20M20 26.7h20M20 33.3h20M26.7 0v20M33.3 0v20M6.7 20v20M13.3 20v20"
          stroke="#cc9c60"
          stroke-width="0.7"
        />
      </Square>
      <Square id="hall" color="#efe5cf">
        <path d="M20 0 40 20 20 40 0 20Z" fill="#e0d2b4"/>
      </Square>
      <Square id="library" color="#5f8c73">
        <path d="M10 7v6M7 10h6M30 27v6M27 30h6" stroke="#86ab8e" stroke-width="1.4"/>
      </Square>
      <Square id="kitchen" color="#f3e4b4">
        <path d="M0 0h20v20H0ZM20 20h20v20H20Z" fill="#e5bf6f"/>
      </Square>
      <Square id="dining" color="#c48f63">
        <path
          d="M0 5h40M0 15h40M0 25h40M0 35h40M9 5v10M29 15v10M17 25v10"
          stroke="#a9754c"
          stroke-width="0.9"
        />
      </Square>
      <Square id="bedroom" color="#b9b2d6">
        <path d="M10 0v40M30 0v40" stroke="#c7c1df" stroke-width="7"/>
      </Square>
      <Square id="bath" color="#cde6e6">
        <path
          d="M0 5h40M0 15h40M0 25h40M0 35h40M5 0v40M15 0v40M25 0v40M35 0v40"
          stroke="#a9cdd1"
          stroke-width="1"
        />
      </Square>
      <Square id="conservatory" color="#dd9f7d">
        <path
          d="M6 0 0 6v8l6 6h8l6-6V6l-6-6Zm20 0-6 6v8l6 6h8l6-6V6l-6-6ZM6 20l-6 6v8l6 6h8l6-6v-8l-6-6Zm20 0-6 6v8l6 6h8l6-6v-8l-6-6Z"
          fill="none"
          stroke="#ecc2a4"
        />
      </Square>
      <Square id="wall" color="#4a3a3c">
        <path
          d="M0 10 10 0M0 20 20 0M0 30 30 0M0 40 40 0M10 40l30-30M20 40l20-20M30 40l10-10"
          stroke="#5b4949"
          stroke-width="1"
        />
      </Square>
      <Square id="shelves" color="#4a3a3c">
        <path d="M4 17V5M19 17V4M33 17V6M10 36V23M28 36V25" stroke="#a8574d" stroke-width="4"/>
        <path d="M9 17V7M28 17V4M5 36V25M19 36V23M37 36V24" stroke="#b99558" stroke-width="4"/>
        <path
          d="M14 17V5M23.5 17V8M37.5 17V5M14.5 36V26M23.5 36V24M32.5 36V23"
          stroke="#5b7f86"
          stroke-width="3.5"
        />
        <path d="M0 18.5h40M0 37.5h40" stroke="#7d5a41" stroke-width="3"/>
      </Square>
      <Square id="hearth" color="#8b7b73">
        <path d="M6 36V18a14 13 0 0 1 28 0v18Z" fill="#2b1f20"/>
        <path
          d="M20 12c3 6 9 9 8 16-1 7-15 7-16 0-1-4 2-6 3-9 1 2 2 3 3 3 0-4 0-7 2-10Z"
          fill="#f08b35"
        />
        <path d="M20 23c2 3 4 4 4 7-1 4-7 4-8 0 0-3 3-4 4-7Z" fill="#ffdc7a"/>
      </Square>
      <Square id="roof" color="#34528f">
        <path
          d="M0 0a10 10 0 0 0 20 0 10 10 0 0 0 20 0M-10 10a10 10 0 0 0 20 0 10 10 0 0 0 20 0 10 10 0 0 0 20 0M0 20a10 10 0 0 0 20 0 10 10 0 0 0 20 0M-10 30a10 10 0 0 0 20 0 10 10 0 0 0 20 0 10 10 0 0 0 20 0"
          fill="none"
          stroke="#213a70"
        />
      </Square>
    </defs>
  </svg>
}

view Square(id: Literal, color: Literal, children: view()) {
  <pattern id="texture-{id}" width="40" height="40" patternUnits="userSpaceOnUse">
    <rect width="40" height="40" fill={color}/>
    children()
  </pattern>
}
