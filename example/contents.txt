# Contents

Preface, page {page:preface}

1. Rain, page {page:rain}

2. Rivers, page {page:rivers}

Index, page {page:index}
