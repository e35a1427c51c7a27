.timetable { width: min(52rem, 100vw - 1.5rem); max-width: none }
.terms { display: grid; grid-template-columns: repeat(auto-fill, minmax(min(13rem, 40%), 1fr)); gap: 0.75rem }
.new-terms button { flex: auto }
