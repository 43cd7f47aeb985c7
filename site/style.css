@import "stet/look";

@palette { color: #ffd23f }

.room {
  display: block;
  width: 100%;
  aspect-ratio: 16 / 7;
}
