/* The patterns differ as well as the colors, so that everyone can tell them apart. */
.flag {
  display: inline-block;
  flex: none;
  width: 1.5em;
  height: 1em;
  border-radius: 2px;
  box-shadow: 0 0 0 1px #8886;
  vertical-align: -.12em;
}
.flag-vesk { background: conic-gradient(from 142deg at 50% 22%, #fff6e0 76deg, #c23b30 0) }
.flag-marzipania { background: radial-gradient(circle, #fff6e0 32%, #dd6f96 34%) }
.flag-orlop { background: repeating-linear-gradient(#1f6fb2 0 20%, #fff6e0 0 40%) }
.flag-quill { background: linear-gradient(146deg, #efbf36 39%, #26211a 41% 59%, #efbf36 61%) }
.flag-drizzle { background: linear-gradient(90deg, #5d7480 33%, #bfe3ea 0 67%, #5d7480 0) }
.flag-tarn { background: repeating-conic-gradient(#2f8a4c 0 25%, #fff6e0 0 50%) }
.flag-ombria { background: conic-gradient(from 238deg at 55% 50%, #efbf36 64deg, #653a91 0) }
.flag-pell { background: radial-gradient(circle at 50% 100%, #fff6e0 42%, #e2702a 44%) }
