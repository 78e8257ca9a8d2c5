.slip-preview {
  container-type: inline-size;
  width: 100%;
  max-width: 36rem;
  background: #fff;
  box-shadow: var(--paper-shadow);
}

.slip-preview > div { --mm: calc(100cqw / 95) }
.cut { padding-block: var(--mm); border-top: thin dashed #777 }

@media print {
  .slip-preview { width: 95mm; outline: thin dashed #777; box-shadow: none }
}
