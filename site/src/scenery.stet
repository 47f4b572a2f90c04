// The pictures above a pipe.

pub view House() {
  <svg class="house" viewBox="0 0 120 100" aria-hidden="true">
    <rect class="roof" x="82" y="12" width="11" height="26"/>
    <rect class="wall" x="14" y="44" width="92" height="56"/>
    <path class="roof" d="M3 48 60 6l57 42z"/>
    <rect class="roof" x="28" y="64" width="20" height="36" rx="2"/>
    <rect class="window" x="64" y="62" width="28" height="22" rx="2"/>
    <path class="frame" d="M78 62v22M64 73h28"/>
  </svg>
}

pub view Cloud() {
  <svg class="cloud" viewBox="0 0 90 36" aria-hidden="true">
    <rect y="18" width="90" height="18" rx="9"/>
    <circle cx="34" cy="18" r="17"/>
    <circle cx="58" cy="21" r="13"/>
  </svg>
}
