.portrait { min-width: 0; width: var(--portrait-size, 4.5rem); border-radius: 50%; transition: box-shadow 0.3s }
.portrait.ahead { box-shadow: 0 0 0 3px var(--wall), 0 0 0 6px #e5a912 }
.ink { fill: none; stroke: #2c2a26; stroke-width: 1.4; stroke-linecap: round }
