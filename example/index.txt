# Index {label:index}

{index}
