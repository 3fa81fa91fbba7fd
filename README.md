# validate
Composable checks that turn raw input into your own types. You get either a fully checked value, or
every independent failure with its path.
