// Lists the laws that span several calls. Stet proves whatever a file with this name imports, and
// nothing else leads to these. The package's users can't import them.
import ./any_blank  // A blank that counts as left out gives the same answer as no field.
import ./any_call   // No call panics.
import ./any_form   // A form passes exactly when its checks do, and reports all that they find.
import ./any_order  // Reordering a form's checks changes only the order of its failures.
import ./any_rows   // An import by id loses no row, and takes none unchecked and no id twice.
