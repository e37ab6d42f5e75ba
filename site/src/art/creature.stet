// The ten species, each in a square of 100. A coat has the color of the animal's gift, and its
// markings have the color of its knack.
import ../rules/animals { Animal }

pub view Creature(animal: Animal) {
  <g class="creature talent-{animal.knack.name}">
    <g class="talent-{animal.gift.name}">
      match animal.species {
        :cat => <Cat/>
        :owl => <Owl/>
        :toad => <Toad/>
        :fox => <Fox/>
        :hare => <Hare/>
        :bat => <Bat/>
        :snail => <Snail/>
        :moth => <Moth/>
        :dragon => <Dragon/>
        :axolotl => <Axolotl/>
      }
    </g>
  </g>
}

// Draws the left half of something, and its mirror image.
view Pair(children: view()) {
  <g>children()</g>
  <g transform="matrix(-1 0 0 1 100 0)">children()</g>
}

view Eye(x: Int, y: Int, size: F64 = 3.6) {
  <g transform="translate({x} {y}) scale({size})">
    <circle class="pupil" r="1"/>
    <circle class="glint" cx="0.3" cy="-0.35" r="0.36"/>
  </g>
}

view Cheek(x: Int, y: Int) {
  <ellipse class="cheek" cx={x} cy={y} rx="4" ry="2.5"/>
}

view Cat() {
  <path class="marking" d="M64 92C92 96 98 74 90 58C86 51 77 55 80 62C85 74 82 84 64 82Z"/>
  <path class="coat" d="M37 54C26 70 24 94 38 94H62C76 94 74 70 63 54Z"/>
  <ellipse class="belly" cx="50" cy="74" rx="9" ry="13"/>
  <Pair>
    <path class="coat" d="M25 36Q20 18 25 7Q38 11 46 22Z"/>
    <path class="marking flat" d="M28 28Q26 20 28 14Q34 17 38 22Z"/>
    <ellipse class="pale" cx="42" cy="92" rx="7" ry="4.5"/>
  </Pair>
  <ellipse class="coat" cx="50" cy="41" rx="28" ry="22"/>
  <path class="stripe" d="M50 22V29M43 23L44 28M57 23L56 28"/>
  <Pair>
    <Eye x={38} y={41}/>
    <Cheek x={32} y={49}/>
    <path class="stroke" d="M50 47Q48 53 44 50M25 44L13 42M25 49L14 52"/>
  </Pair>
  <path class="pupil" d="M47 44H53L50 48Z"/>
}

view Owl() {
  <path
    class="coat"
    d="M22 10Q32 18 38 17Q50 14 62 17Q68 18 78 10Q80 22 77 30C88 62 80 92 50 92C20 92 12 62 23 30Q20 22 22 10Z"
  />
  <ellipse class="belly" cx="50" cy="72" rx="18" ry="17"/>
  <path class="stripe" d="M41 67Q44 72 47 67M53 67Q56 72 59 67M47 77Q50 82 53 77"/>
  <Pair>
    <path class="marking" d="M20 48C6 60 12 80 24 86C34 74 32 56 20 48Z"/>
    <circle class="pale" cx="37" cy="39" r="13"/>
    <Eye x={38} y={39} size={6.0}/>
    <path class="horn" d="M35 96Q35 88 41 88Q47 88 47 96Z"/>
  </Pair>
  <path class="horn" d="M45 48Q50 43 55 48L50 57Z"/>
}

view Toad() {
  <Pair>
    <ellipse class="marking" cx="18" cy="77" rx="12" ry="16" transform="rotate(-20 18 77)"/>
  </Pair>
  <path
    class="coat"
    d="M22 42C14 20 42 14 44 32H56C58 14 86 20 78 42C92 62 82 92 50 92C18 92 8 62 22 42Z"
  />
  <ellipse class="belly" cx="50" cy="76" rx="21" ry="14"/>
  <Pair>
    <circle class="belly" cx="32" cy="34" r="8"/>
    <Eye x={33} y={34} size={4.6}/>
    <Cheek x={26} y={52}/>
    <circle class="marking flat" cx="23" cy="64" r="3"/>
    <circle class="marking flat" cx="46" cy="41" r="2"/>
    <path class="coat" d="M29 74L31 88Q22 92 25 95H43Q45 91 39 88L40 77"/>
  </Pair>
  <path class="stroke" d="M33 50Q50 63 67 50"/>
}

view Fox() {
  <path class="coat" d="M58 93C92 98 102 68 89 44C74 52 76 70 58 76Z"/>
  <path class="marking" d="M89 44C81 48 78 55 74 62L82 62L85 69L90 64L95 68Q95 55 89 44Z"/>
  <g transform="translate(-7 0)">
    <path class="coat" d="M39 54C28 70 26 94 39 94H61C74 94 72 70 61 54Z"/>
    <path class="belly" d="M40 60H60Q59 76 50 83Q41 76 40 60Z"/>
    <Pair>
      <path class="coat" d="M26 34Q19 16 24 4Q39 9 46 23Z"/>
      <path class="marking flat" d="M29 28Q25 18 27 11Q35 15 39 23Z"/>
      <ellipse class="marking" cx="41" cy="92" rx="7" ry="4.5"/>
    </Pair>
    <path class="coat" d="M17 46Q26 19 50 19Q74 19 83 46Q68 61 50 63Q32 61 17 46Z"/>
    <path class="pale" d="M17 46Q38 40 50 56Q62 40 83 46Q68 61 50 63Q32 61 17 46Z"/>
    <Pair><Eye x={39} y={39}/></Pair>
    <ellipse class="pupil" cx="50" cy="56" rx="4" ry="3"/>
  </g>
}

view Hare() {
  <circle class="marking" cx="75" cy="83" r="9"/>
  <path class="coat" d="M37 62C24 76 26 94 40 94H60C74 94 76 76 63 62Z"/>
  <ellipse class="belly" cx="50" cy="81" rx="11" ry="11"/>
  <Pair>
    <path class="coat" d="M36 40C22 22 23 3 31 3C42 3 48 22 47 38Z"/>
    <path class="marking flat" d="M39 34C30 22 29 10 32 9C38 10 43 22 42 34Z"/>
    <ellipse class="pale" cx="35" cy="92" rx="11" ry="5"/>
  </Pair>
  <ellipse class="coat" cx="50" cy="52" rx="24" ry="20"/>
  <ellipse class="belly" cx="50" cy="60" rx="10" ry="8"/>
  <Pair>
    <Eye x={39} y={50}/>
    <Cheek x={34} y={58}/>
    <path class="stroke" d="M50 58Q49 63 45 61"/>
  </Pair>
  <path class="pupil" d="M47 55H53L50 59Z"/>
}

view Bat() {
  <Pair>
    <path class="marking" d="M38 58Q26 50 17 32Q2 48 3 74Q10 64 16 76Q24 68 28 81Q34 74 42 80Z"/>
    <path class="stroke" d="M17 34Q13 54 16 75M18 35Q22 60 28 80M44 85L42 93"/>
    <path class="coat" d="M31 38Q24 20 30 9Q42 15 47 28Z"/>
    <path class="belly" d="M34 32Q30 22 32 16Q38 20 41 28Z"/>
  </Pair>
  <ellipse class="coat" cx="50" cy="70" rx="15" ry="18"/>
  <ellipse class="belly" cx="50" cy="73" rx="8" ry="10"/>
  <ellipse class="coat" cx="50" cy="44" rx="22" ry="19"/>
  <Pair>
    <Eye x={41} y={42}/>
    <Cheek x={35} y={49}/>
    <path class="glint" d="M44 52L46 58L49 53Z"/>
  </Pair>
  <path class="stroke" d="M42 51Q50 55 58 51"/>
}

view Snail() {
  <path class="stroke" d="M17 42L11 25M28 42L32 24"/>
  <circle class="marking" cx="11" cy="23" r="4.5"/>
  <circle class="marking" cx="32" cy="22" r="4.5"/>
  <path class="pale" d="M6 54C6 33 40 33 40 54V74L84 78Q92 86 97 92H32C12 92 10 76 6 54Z"/>
  <circle class="coat" cx="64" cy="56" r="29"/>
  <path
    class="stripe bold"
    d="M64 56A4 4 0 0 1 72 57A10 10 0 0 1 52 57A16 17 0 0 1 85 55Q85 74 66 78"
  />
  <Eye x={15} y={53} size={3.0}/>
  <Eye x={29} y={53} size={3.0}/>
  <Cheek x={14} y={61}/>
  <path class="stroke" d="M19 60Q23 64 26 60"/>
}

view Moth() {
  <Pair>
    <path class="marking" d="M46 58C22 54 10 70 19 82Q24 86 22 96C40 90 46 78 48 66Z"/>
    <path class="coat" d="M46 46C34 26 14 18 4 24C0 50 14 70 46 64Z"/>
    <circle class="pale" cx="20" cy="44" r="8"/>
    <circle class="marking flat" cx="20" cy="44" r="4"/>
    <circle class="belly" cx="29" cy="76" r="4"/>
    <path class="horn" d="M45 28Q30 22 30 6Q45 10 45 28Z"/>
  </Pair>
  <ellipse class="pale" cx="50" cy="66" rx="9" ry="20"/>
  <path class="stripe" d="M45 64Q50 67 55 64M45 73Q50 76 55 73"/>
  <ellipse class="pale" cx="50" cy="41" rx="16" ry="15"/>
  <Pair><Eye x={43} y={40}/></Pair>
  <path class="stroke" d="M47 47Q50 50 53 47"/>
}

view Dragon() {
  <path class="coat" d="M62 93Q88 97 91 76Q80 86 62 80Z"/>
  <path class="marking" d="M84 78L94 66L97 82Z"/>
  <Pair>
    <path class="marking" d="M38 64Q24 56 13 38Q2 52 5 68Q12 63 16 73Q24 68 32 78Z"/>
    <path class="horn" d="M31 26Q23 16 27 4Q33 14 42 19Z"/>
  </Pair>
  <path class="coat" d="M38 54C25 70 25 94 39 94H61C75 94 75 70 62 54Z"/>
  <ellipse class="belly" cx="50" cy="77" rx="11" ry="15"/>
  <path class="stripe" d="M44 72H56M43 79H57"/>
  <path class="marking" d="M43 20L50 8L57 20Z"/>
  <ellipse class="coat" cx="50" cy="38" rx="24" ry="21"/>
  <ellipse class="pale" cx="50" cy="52" rx="18" ry="11"/>
  <Pair>
    <Eye x={38} y={35}/>
    <circle class="pupil" cx="44" cy="48" r="1.5"/>
    <ellipse class="coat" cx="35" cy="92" rx="9" ry="5"/>
  </Pair>
  <path class="stroke" d="M42 55Q50 60 58 55"/>
}

view Axolotl() {
  <path class="marking" d="M58 93C84 98 96 82 93 64C82 74 72 72 58 74Z"/>
  <path class="coat" d="M38 56C28 72 30 93 42 93H58C70 93 72 72 62 56Z"/>
  <ellipse class="belly" cx="50" cy="78" rx="9" ry="12"/>
  <Pair>
    <path
      class="marking"
      d="M34 28Q16 24 16 7Q34 9 38 26ZM26 39Q9 41 3 26Q20 21 28 33ZM26 50Q16 60 4 52Q12 41 26 44Z"
    />
    <ellipse class="coat" cx="37" cy="92" rx="8" ry="4.5"/>
    <path class="coat" d="M35 68Q22 72 25 78Q30 80 37 75"/>
  </Pair>
  <ellipse class="coat" cx="50" cy="43" rx="29" ry="21"/>
  <Pair>
    <Eye x={35} y={42}/>
    <Cheek x={31} y={50}/>
  </Pair>
  <path class="stroke" d="M41 48Q50 56 59 48"/>
}
