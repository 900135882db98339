@import "stet/look";
@import "./published.css";

@palette { color: #0f6b6b; gray: warm }
