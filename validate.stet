// Composable checks that turn raw input into your own types.

pub module

part value, report

import json
