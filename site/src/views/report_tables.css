.trace { --spark-width: 190px; --spark-height: 38px; --spark-dot: 3.5px; padding-block: 3px }
