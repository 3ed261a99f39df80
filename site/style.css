@import "stet/look";
@import "./styles/map.css";

@palette { color: #0f6a8b }

:root { --font-size: 14px; --radius: 7px }

.app { display: flex; flex-direction: column; height: 100dvh }
.workspace { flex: 1; display: grid; min-height: 0 }
.center { display: flex; flex-direction: column; min-width: 0; min-height: 0 }
