# Preface {label:preface}

This small book follows water from the sky to the sea. A reader in a hurry may start with
floods, on page {page:floods}, though it helps to know about runoff (page {page:runoff}) first.
