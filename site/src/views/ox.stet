// An ox that pulls a plow to the right.
pub view Ox() {
  <svg viewBox="0 0 124 64" aria-hidden="true">
    <path class="wood" d="M3 27L9 29L18 57M12 58H27M17 53Q28 38 46 36"/>
    <path class="share" d="M24 54L35 60L23 61Z"/>
    <path class="tail" d="M49 22Q40 26 42 42"/>
    <path class="dark" d="M42 39Q38 46 41 49Q46 46 42 39Z"/>
    <path class="leg far late" d="M54 36H66L61 50L63 61H57L55 50Z"/>
    <path class="leg far" d="M79 38H89L85 51V61H79L80 51Z"/>
    <path class="leg" d="M47 32H62L52 50L53 61H47L46 49Z"/>
    <path class="leg late" d="M84 36H96L93 50L96 61H90L87 51Z"/>
    <path class="horn" d="M105 18Q96 13 101 4"/>
    <path d="M46 30Q45 18 57 18Q68 21 78 17Q86 11 93 16L104 19L106 32Q100 46 88 46Q70 50 56 44Q47 41 46 30Z"/>
    <path class="patch" d="M58 18.2Q67 20.5 75 18Q77 29 68 32Q57 33 58 18.2Z"/>
    <path class="wood" d="M46 36L93 27M91 14Q96 26 93 40"/>
    <path d="M101 19Q108 13 113 19L121 31Q123 38 115 38Q105 37 101 29Z"/>
    <path
      class="patch"
      d="M119 28L121 31Q123 38 115 38Q112 32 119 28ZM105 21Q98 17 96 22Q100 27 105 21Z"
    />
    <path class="horn" d="M110 17Q119 14 116 4"/>
    <circle class="dark" cx="111" cy="24" r="1.5"/>
  </svg>
}
