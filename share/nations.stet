// Each seat at a summit belongs to a made-up country, whose flag is drawn in site/src/flag.css.
pub table Nation | title: Str {
  vesk           | "Upper Vesk"
  marzipania     | "Marzipania"
  orlop          | "The Orlop Isles"
  quill          | "San Quill"
  drizzle        | "Greater Drizzle"
  tarn           | "Tarn and Tobble"
  ombria         | "Ombria"
  pell           | "Outer Pell"
}
